// The chart's colors and strokes, which the legend shares with what it explains.
pub const ink = "#1f2933"
pub const faint_ink = "#5f6b78"
pub const grid_color = "#e3e7eb"
pub const curve_color = "#14508c"
pub const band_color = "#7fb2e0"
pub const bar_color = "#8793a1"
pub const warning_color = "#c2381f"

pub const band_opacity = 0.55
pub const pale_opacity = 0.3  // A pale stretch has this share of the band's opacity.

pub const pool_stroke = 5.0
pub const line_stroke = 1.25
pub const ideal_dashes = "6 4"
