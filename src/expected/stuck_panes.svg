<svg xmlns="http://www.w3.org/2000/svg" width="344mm" height="394mm" viewBox="0 0 344 394">
<title>Ice-ray lattice</title>
<rect width="344" height="394" fill="#f7f2e7"/>
<g id="frame" fill="none" stroke="#4a2615" stroke-width="60" stroke-miterlimit="2.1">
<polygon points="72,322 272,322 272,72 72,72"/>
</g>
<g id="panes">
<polygon points='107.033,146.292 72,133.541 72,235.984 94.407,226.007' fill='#e9f4f6'/>
<polygon points='134.959,221.088 72,249.119 72,274.509 138.502,261.583' fill='#d9ecf1'/>
<polygon points='190.378,72 148.966,72 158.407,112.892 215.636,110.894' fill='#f4fafa'/>
<polygon points='224.086,248.136 203.854,231.753 177.976,322 213.705,322' fill='#cde4ec'/>
<polygon points='154.874,150.935 136.651,72 72,72 72,120.771' fill='#e0eff0'/>
<polygon points='161.157,124.804 176.122,189.626 272,146.938 272,120.933' fill='#d3e6f1'/>
<polygon points='102.915,280.725 72,286.734 72,322 125.794,322' fill='#eef5fa'/>
<polygon points='272,271.495 272,160.074 217.443,184.364 207.448,219.222' fill='#e9f4f6'/>
<polygon points='107.479,220.188 164.954,194.598 158.093,164.876 118.52,150.473' fill='#d9ecf1'/>
<polygon points='229.627,110.405 272,108.926 272,72 204.687,72' fill='#f4fafa'/>
<polygon points='150.347,259.28 185.433,252.46 203.132,190.736 146.554,215.926' fill='#cde4ec'/>
<polygon points='139.514,322 165.493,322 181.721,265.406 115.3,278.317' fill='#e0eff0'/>
<polygon points='225.823,322 272,322 272,286.936 234.966,256.946' fill='#d3e6f1'/>
</g>
<g id="bars" fill="#7d4526" stroke="#2a1309" stroke-width="0.72" stroke-linejoin="round">
<polygon points='72,235.984 72,249.119 272,160.074 272,146.938'/>
<polygon points='164.954,194.598 176.122,189.626 148.966,72 136.651,72'/>
<polygon points='165.493,322 177.976,322 217.443,184.364 203.132,190.736'/>
<polygon points='158.093,164.876 154.874,150.935 72,120.771 72,133.541'/>
<polygon points='158.407,112.892 161.157,124.804 272,120.933 272,108.926'/>
<polygon points='72,274.509 72,286.734 181.721,265.406 185.433,252.46'/>
<polygon points='272,286.936 272,271.495 207.448,219.222 203.854,231.753'/>
<polygon points='94.407,226.007 107.479,220.188 118.52,150.473 107.033,146.292'/>
<polygon points='215.636,110.894 229.627,110.405 204.687,72 190.378,72'/>
<polygon points='138.502,261.583 150.347,259.28 146.554,215.926 134.959,221.088'/>
<polygon points='125.794,322 139.514,322 115.3,278.317 102.915,280.725'/>
<polygon points='213.705,322 225.823,322 234.966,256.946 224.086,248.136'/>
</g>
<g id="labels" fill="#ffedc9" font-family="sans-serif" text-anchor="middle">
<circle transform="translate(90,337)" r="3.6"/>
<text transform="translate(172,337) rotate(0.00)" y="6.48" font-size="18">F1</text>
<circle transform="translate(287,304)" r="3.6"/>
<text transform="translate(287,197) rotate(-90.00)" y="6.48" font-size="18">F2</text>
<circle transform="translate(254,57)" r="3.6"/>
<text transform="translate(172,57) rotate(0.00)" y="6.48" font-size="18">F3</text>
<circle transform="translate(57,90)" r="3.6"/>
<text transform="translate(57,197) rotate(-90.00)" y="6.48" font-size="18">F4</text>
<circle transform="translate(82.414,237.915)" r="2.28"/>
<text transform="translate(172,198.029) rotate(-24.00)" y="4.104" font-size="11.4">1</text>
<line transform="translate(172,198.029) rotate(-24.00)" x1="-3.648" y1="5.073" x2="3.648" y2="5.073" stroke="#ffedc9" stroke-width="0.684"/>
<circle transform="translate(167.974,181.004)" r="2.28"/>
<text transform="translate(156.673,132.056) rotate(77.00)" y="4.104" font-size="11.4">2</text>
<circle transform="translate(174.877,311.042)" r="2.28"/>
<text transform="translate(191.011,254.775) rotate(-74.00)" y="4.104" font-size="11.4">3</text>
<circle transform="translate(145.771,154.007)" r="2.28"/>
<text transform="translate(114.242,142.531) rotate(20.00)" y="4.104" font-size="11.4">4</text>
<circle transform="translate(171.175,118.45)" r="2.28"/>
<text transform="translate(215.891,116.889) rotate(-2.00)" y="4.104" font-size="11.4">5</text>
<circle transform="translate(83.191,278.446)" r="2.28"/>
<text transform="translate(127.788,269.777) rotate(-11.00)" y="4.104" font-size="11.4">6</text>
<line transform="translate(127.788,269.777) rotate(-11.00)" x1="-3.648" y1="5.073" x2="3.648" y2="5.073" stroke="#ffedc9" stroke-width="0.684"/>
<circle transform="translate(263.141,272.041)" r="2.28"/>
<text transform="translate(238.825,252.351) rotate(39.00)" y="4.104" font-size="11.4">7</text>
<circle transform="translate(102.726,211.838)" r="2.28"/>
<text transform="translate(106.86,185.74) rotate(-81.00)" y="4.104" font-size="11.4">8</text>
<line transform="translate(106.86,185.74) rotate(-81.00)" x1="-3.648" y1="5.073" x2="3.648" y2="5.073" stroke="#ffedc9" stroke-width="0.684"/>
<circle transform="translate(217.612,102.92)" r="2.28"/>
<text transform="translate(210.082,91.325) rotate(57.00)" y="4.104" font-size="11.4">9</text>
<line transform="translate(210.082,91.325) rotate(57.00)" x1="-3.648" y1="5.073" x2="3.648" y2="5.073" stroke="#ffedc9" stroke-width="0.684"/>
<circle transform="translate(143.691,252.046)" r="2.28"/>
<text transform="translate(142.591,239.469) rotate(85.00)" y="4.104" font-size="11.4">10</text>
<line transform="translate(142.591,239.469) rotate(85.00)" x1="-7.296" y1="5.073" x2="7.296" y2="5.073" stroke="#ffedc9" stroke-width="0.684"/>
<circle transform="translate(127.945,313.504)" r="2.28"/>
<text transform="translate(120.881,300.76) rotate(61.00)" y="4.104" font-size="11.4">11</text>
<line transform="translate(120.881,300.76) rotate(61.00)" x1="-7.296" y1="5.073" x2="7.296" y2="5.073" stroke="#ffedc9" stroke-width="0.684"/>
<circle transform="translate(221.351,310.711)" r="2.28"/>
<text transform="translate(224.645,287.271) rotate(-82.00)" y="4.104" font-size="11.4">12</text>
</g>
</svg>
