.chairs { display: grid; gap: 1rem; grid-template-columns: repeat(auto-fit, minmax(min(24rem, 100%), 1fr)); padding: 0 }
.chairs > li { justify-content: start; align-content: start; overflow-wrap: anywhere }
.chairs > li > button { align-self: start; justify-self: start }
.chairs h2 { font-style: italic }
.vacant { border-style: dashed; background: none; box-shadow: none }
