// The colors of glass, in the order of the digits that choose them. They're light enough to show
// dark lead, and none is the red that marks trouble.
pub table Color | rgb: (u8, u8, u8) {
  clear         | (222, 230, 232)
  rose          | (236, 140, 170)
  orange        | (245, 160, 70)
  yellow        | (247, 222, 90)
  lime          | (180, 215, 100)
  green         | (80, 175, 115)
  sky           | (150, 208, 240)
  blue          | (95, 140, 225)
  violet        | (175, 130, 215)
  brown         | (180, 135, 95)
}
