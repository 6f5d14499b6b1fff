.trim { fill: #fffdf7; stroke: #5b4a3c; stroke-width: 1.5 }
.glass { fill: var(--glass, #46647d); transition: fill 0.8s 1.2s }
.curtain { fill: #ffffff59 }
.bar { stroke: #fffdf7; stroke-width: 2 }
.stone { fill: #b5a996; stroke: #5b4a3c }
.leaf { fill: #2f5450; stroke: #1d3633 }
.panel { fill: #ffffff14; stroke: #1d3633 }
.knob { fill: #edc55f }
