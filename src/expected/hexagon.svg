<svg xmlns="http://www.w3.org/2000/svg" width="538.08mm" height="476.2mm" viewBox="0 0 538.08 476.2">
<title>Ice-ray lattice</title>
<rect width="538.08" height="476.2" fill="#f7f2e7"/>
<g id="frame" fill="none" stroke="#4a2615" stroke-width="31.75" stroke-miterlimit="2.1">
<polygon points="153.57,438.1 384.51,438.1 499.98,238.1 384.51,38.1 153.57,38.1 38.1,238.1"/>
</g>
<g id="panes">
<polygon points='137.832,164.574 88.224,151.282 38.1,238.1 122.948,385.062 141.348,366.009' fill='#e9f4f6'/>
<polygon points='281.178,275.647 255.86,256.569 126.251,390.783 153.57,438.1 252.533,438.1' fill='#d9ecf1'/>
<polygon points='197.762,38.1 153.57,38.1 91.511,145.589 183.863,170.335' fill='#f4fafa'/>
<polygon points='327.573,182.308 260.305,251.966 314.121,292.52 418.726,213.695' fill='#cde4ec'/>
<polygon points='147.586,359.549 295.161,206.731 144.213,166.284' fill='#e0eff0'/>
<polygon points='257.956,79.064 263.863,191.77 300.204,201.508 363.998,135.448' fill='#d3e6f1'/>
<polygon points='258.981,438.1 384.51,438.1 418.541,379.157 286.869,279.936' fill='#eef5fa'/>
<polygon points='319.397,296.496 421.74,373.617 499.98,238.1 468.727,183.968' fill='#e9f4f6'/>
<polygon points='190.074,171.999 257.413,190.042 249.45,38.1 204.147,38.1' fill='#d9ecf1'/>
<polygon points='368.587,130.696 412.01,85.73 384.51,38.1 255.809,38.1 257.568,71.666' fill='#f4fafa'/>
<polygon points='424.843,209.085 465.528,178.427 415.312,91.451 332.44,177.268' fill='#cde4ec'/>
</g>
<g id="bars" fill="#7d4526" stroke="#2a1309" stroke-width="0.381" stroke-linejoin="round">
<polygon points='122.948,385.062 126.251,390.783 415.312,91.451 412.01,85.73'/>
<polygon points='295.161,206.731 300.204,201.508 91.511,145.589 88.224,151.282'/>
<polygon points='418.541,379.157 421.74,373.617 260.305,251.966 255.86,256.569'/>
<polygon points='141.348,366.009 147.586,359.549 144.213,166.284 137.832,164.574'/>
<polygon points='257.413,190.042 263.863,191.77 255.809,38.1 249.45,38.1'/>
<polygon points='252.533,438.1 258.981,438.1 286.869,279.936 281.178,275.647'/>
<polygon points='314.121,292.52 319.397,296.496 468.727,183.968 465.528,178.427'/>
<polygon points='183.863,170.335 190.074,171.999 204.147,38.1 197.762,38.1'/>
<polygon points='363.998,135.448 368.587,130.696 257.568,71.666 257.956,79.064'/>
<polygon points='418.726,213.695 424.843,209.085 332.44,177.268 327.573,182.308'/>
</g>
<g id="labels" fill="#ffedc9" font-family="sans-serif" text-anchor="middle">
<circle transform="translate(163.095,446.038)" r="1.905"/>
<text transform="translate(269.04,446.038) rotate(0.00)" y="3.429" font-size="9.525">F1</text>
<circle transform="translate(396.147,433.82)" r="1.905"/>
<text transform="translate(449.119,342.069) rotate(-60.00)" y="3.429" font-size="9.525">F2</text>
<circle transform="translate(502.092,225.882)" r="1.905"/>
<text transform="translate(449.119,134.131) rotate(60.00)" y="3.429" font-size="9.525">F3</text>
<circle transform="translate(374.985,30.163)" r="1.905"/>
<text transform="translate(269.04,30.163) rotate(0.00)" y="3.429" font-size="9.525">F4</text>
<circle transform="translate(141.933,42.38)" r="1.905"/>
<text transform="translate(88.961,134.131) rotate(-60.00)" y="3.429" font-size="9.525">F5</text>
<circle transform="translate(35.988,250.318)" r="1.905"/>
<text transform="translate(88.961,342.069) rotate(60.00)" y="3.429" font-size="9.525">F6</text>
<circle transform="translate(128.79,383.583)" r="1.207"/>
<text transform="translate(269.13,238.256) rotate(-46.00)" y="2.172" font-size="6.032">1</text>
<line transform="translate(269.13,238.256) rotate(-46.00)" x1="-1.93" y1="2.684" x2="1.93" y2="2.684" stroke="#ffedc9" stroke-width="0.362"/>
<circle transform="translate(291.856,202.558)" r="1.207"/>
<text transform="translate(193.775,176.277) rotate(15.00)" y="2.172" font-size="6.032">2</text>
<circle transform="translate(415.322,372.756)" r="1.207"/>
<text transform="translate(339.111,315.327) rotate(37.00)" y="2.172" font-size="6.032">3</text>
<circle transform="translate(144.362,356.747)" r="1.207"/>
<text transform="translate(142.744,264.104) rotate(89.00)" y="2.172" font-size="6.032">4</text>
<circle transform="translate(260.322,184.882)" r="1.207"/>
<text transform="translate(256.634,114.503) rotate(87.00)" y="2.172" font-size="6.032">5</text>
<circle transform="translate(256.804,432.159)" r="1.207"/>
<text transform="translate(269.89,357.946) rotate(-80.00)" y="2.172" font-size="6.032">6</text>
<line transform="translate(269.89,357.946) rotate(-80.00)" x1="-1.93" y1="2.684" x2="1.93" y2="2.684" stroke="#ffedc9" stroke-width="0.362"/>
<circle transform="translate(321.577,290.878)" r="1.207"/>
<text transform="translate(391.943,237.853) rotate(-37.00)" y="2.172" font-size="6.032">7</text>
<circle transform="translate(187.599,165.167)" r="1.207"/>
<text transform="translate(193.961,104.633) rotate(-84.00)" y="2.172" font-size="6.032">8</text>
<line transform="translate(193.961,104.633) rotate(-84.00)" x1="-1.93" y1="2.684" x2="1.93" y2="2.684" stroke="#ffedc9" stroke-width="0.362"/>
<circle transform="translate(360.966,130.24)" r="1.207"/>
<text transform="translate(312.027,104.218) rotate(28.00)" y="2.172" font-size="6.032">9</text>
<line transform="translate(312.027,104.218) rotate(28.00)" x1="-1.93" y1="2.684" x2="1.93" y2="2.684" stroke="#ffedc9" stroke-width="0.362"/>
<circle transform="translate(416.081,209.426)" r="1.207"/>
<text transform="translate(375.895,195.589) rotate(19.00)" y="2.172" font-size="6.032">10</text>
<line transform="translate(375.895,195.589) rotate(19.00)" x1="-3.861" y1="2.684" x2="3.861" y2="2.684" stroke="#ffedc9" stroke-width="0.362"/>
</g>
</svg>
