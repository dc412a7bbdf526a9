<svg xmlns="http://www.w3.org/2000/svg" width="620mm" height="620mm" viewBox="0 0 620 620">
<title>Ice-ray lattice</title>
<rect width="620" height="620" fill="#f7f2e7"/>
<g id="frame" fill="none" stroke="#4a2615" stroke-width="50" stroke-miterlimit="2.1">
<polygon points="206.447,560 413.553,560 560,413.553 560,206.447 413.553,60 206.447,60 60,206.447 60,413.553"/>
</g>
<g id="panes">
<polygon points='342.489,60 206.447,60 60,206.447 60,374.185 216.971,329.174' fill='#e9f4f6'/>
<polygon points='411.325,283.847 60,384.588 60,413.553 206.447,560 276.636,560' fill='#d9ecf1'/>
<polygon points='287.762,560 413.553,560 560,413.553 560,241.215 424.26,280.138' fill='#f4fafa'/>
<polygon points='229.708,325.522 560,230.812 560,206.447 413.553,60 353.523,60' fill='#cde4ec'/>
</g>
<g id="bars" fill="#7d4526" stroke="#2a1309" stroke-width="0.6" stroke-linejoin="round">
<polygon points='60,374.185 60,384.588 560,241.215 560,230.812'/>
<polygon points='276.636,560 287.762,560 424.26,280.138 411.325,283.847'/>
<polygon points='216.971,329.174 229.708,325.522 353.523,60 342.489,60'/>
</g>
<g id="labels" fill="#ffedc9" font-family="sans-serif" text-anchor="middle">
<circle transform="translate(221.447,572.5)" r="3"/>
<text transform="translate(310,572.5) rotate(0.00)" y="5.4" font-size="15">F1</text>
<circle transform="translate(432.999,558.232)" r="3"/>
<text transform="translate(495.616,495.616) rotate(-45.00)" y="5.4" font-size="15">F2</text>
<circle transform="translate(572.5,398.553)" r="3"/>
<text transform="translate(572.5,310) rotate(-90.00)" y="5.4" font-size="15">F3</text>
<circle transform="translate(558.232,187.001)" r="3"/>
<text transform="translate(495.616,124.384) rotate(45.00)" y="5.4" font-size="15">F4</text>
<circle transform="translate(398.553,47.5)" r="3"/>
<text transform="translate(310,47.5) rotate(0.00)" y="5.4" font-size="15">F5</text>
<circle transform="translate(187.001,61.768)" r="3"/>
<text transform="translate(124.384,124.384) rotate(-45.00)" y="5.4" font-size="15">F6</text>
<circle transform="translate(47.5,221.447)" r="3"/>
<text transform="translate(47.5,310) rotate(-90.00)" y="5.4" font-size="15">F7</text>
<circle transform="translate(61.768,432.999)" r="3"/>
<text transform="translate(124.384,495.616) rotate(45.00)" y="5.4" font-size="15">F8</text>
<circle transform="translate(69.132,376.768)" r="1.9"/>
<text transform="translate(310,307.7) rotate(-16.00)" y="3.42" font-size="9.5">1</text>
<line transform="translate(310,307.7) rotate(-16.00)" x1="-3.04" y1="4.228" x2="3.04" y2="4.228" stroke="#ffedc9" stroke-width="0.57"/>
<circle transform="translate(286.364,551.461)" r="1.9"/>
<text transform="translate(349.996,420.996) rotate(-64.00)" y="3.42" font-size="9.5">2</text>
<circle transform="translate(227.354,318.738)" r="1.9"/>
<text transform="translate(285.673,193.674) rotate(-65.00)" y="3.42" font-size="9.5">3</text>
</g>
</svg>
