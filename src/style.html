<style>
svg { background: #14151f }
text { font: 14px system-ui, "DejaVu Sans", sans-serif; fill: #e9e6df }
.title { font-size: 26px; font-weight: 700 }
.name { font-size: 19px; font-weight: 700; fill: currentColor }
.quiet { font-size: 12px; fill: #9ba0b5 }
.middle { text-anchor: middle }
.right { text-anchor: end }
.soil { fill: #8a4a2f; stroke: #d9935f; stroke-linejoin: round }
.mark { font-size: 11px; fill: #f0c9a3; text-anchor: middle }
.body { fill: currentColor; fill-opacity: .88 }
.arm { fill: none; stroke: #eef0f7; stroke-linecap: round; stroke-linejoin: round }
.pin { fill: #1b1d29; stroke: #eef0f7 }
.gauge { fill: #fff; fill-opacity: .3 }
.needle { stroke: #ff5d5d }
.vial { fill: #8fdc3c; stroke: #1b1d29; stroke-width: 1.5 }
.bubble { fill: #fff; stroke: #4c8a14 }
.vial-marks { stroke: #1b1d29 }
.spot { fill: #ff4040; fill-opacity: .3; stroke: #ff4040 }
.label { font-size: 12px; fill: currentColor; text-anchor: end }
.rail { stroke: #2c2f42; stroke-width: 3 }
.cross { stroke: #fff; stroke-width: 2.5 }
.color-0 { color: #ffc84a }
.color-1 { color: #5cc8ff }
.color-2 { color: #ff8fb8 }
.color-3 { color: #7ee0b0 }
.color-4 { color: #b9a2ff }
.color-5 { color: #ff9a5c }
</style>
