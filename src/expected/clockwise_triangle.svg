<svg xmlns="http://www.w3.org/2000/svg" width="420mm" height="470mm" viewBox="0 0 420 470">
<title>Ice-ray lattice</title>
<rect width="420" height="470" fill="#f7f2e7"/>
<g id="frame" fill="none" stroke="#4a2615" stroke-width="50" stroke-miterlimit="2.1">
<polygon points="360,410 160,60 60,410"/>
</g>
<g id="panes">
<polygon points='110.609,232.867 78.914,343.801 280.195,270.342 260.198,235.347' fill='#e9f4f6'/>
<polygon points='169.77,321.287 75.518,355.685 60,410 271.822,410' fill='#d9ecf1'/>
<polygon points='254.429,225.25 160,60 113.454,222.913' fill='#f4fafa'/>
<polygon points='287.064,410 360,410 285.228,279.15 180.505,317.369' fill='#cde4ec'/>
</g>
<g id="bars" fill="#7d4526" stroke="#2a1309" stroke-width="0.6" stroke-linejoin="round">
<polygon points='78.914,343.801 75.518,355.685 285.228,279.15 280.195,270.342'/>
<polygon points='260.198,235.347 254.429,225.25 113.454,222.913 110.609,232.867'/>
<polygon points='271.822,410 287.064,410 180.505,317.369 169.77,321.287'/>
</g>
<g id="labels" fill="#ffedc9" font-family="sans-serif" text-anchor="middle">
<circle transform="translate(363.411,390.775)" r="3"/>
<text transform="translate(270.853,228.798) rotate(60.26)" y="5.4" font-size="15">F1</text>
<circle transform="translate(143.86,70.989)" r="3"/>
<text transform="translate(97.981,231.566) rotate(-74.05)" y="5.4" font-size="15">F2</text>
<circle transform="translate(75,422.5)" r="3"/>
<text transform="translate(210,422.5) rotate(0.00)" y="5.4" font-size="15">F3</text>
<circle transform="translate(86.141,346.486)" r="1.9"/>
<text transform="translate(179.964,312.244) rotate(-20.05)" y="3.42" font-size="9.5">1</text>
<line transform="translate(179.964,312.244) rotate(-20.05)" x1="-3.04" y1="4.228" x2="3.04" y2="4.228" stroke="#ffedc9" stroke-width="0.57"/>
<circle transform="translate(247.815,230.141)" r="1.9"/>
<text transform="translate(184.673,229.094) rotate(0.95)" y="3.42" font-size="9.5">2</text>
<circle transform="translate(272.273,403.767)" r="1.9"/>
<text transform="translate(227.29,364.664) rotate(41.00)" y="3.42" font-size="9.5">3</text>
</g>
</svg>
