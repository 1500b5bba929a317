# One Outline, Two Tilings

`twotile` finds a tray that can be filled with copies of either of two shapes.
