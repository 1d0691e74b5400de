.brace, .stud { cursor: grab; outline: none; opacity: 1 }
.panel { fill: var(--brace); transition: fill 120ms }
.lifted .panel { fill: #f0702f }
.scroll { fill: none; stroke: #f6d37a; stroke-width: 2.5; stroke-linejoin: round }

.brass { fill: var(--gold); stroke: #6d1a12; stroke-width: 2.5 }
.ring { fill: transparent; stroke-width: 4 }
.stud:focus-visible .ring { stroke: #fff }

/* A stud that only shows where a brace would go leaves the pointer to the diamond under it. */
.previewed { pointer-events: none }

.opening, .place { cursor: pointer; outline: none }
.opening { fill: transparent }
.place circle { fill: #fff9; stroke: var(--brace); stroke-dasharray: 5 3.17 }
.place:focus-visible circle { stroke: #fff; stroke-dasharray: none }

.tether { pointer-events: none }
.tether line { stroke: #6d1a12; stroke-width: 3; stroke-dasharray: 6 5 }
