// The colors that wool comes in.

// Each knitter holds one yarn of each shade, so that her two colors always stand apart.
pub type Shade = deep | pale

pub table Dye | shade: Shade | plant: Str {
  red         | :deep        | "madder"
  brown       | :deep        | "walnut"
  green       | :deep        | "nettle"
  teal        | :deep        | "juniper"
  blue        | :deep        | "woad"
  purple      | :deep        | "heather"
  cream       | :pale        | "daisies"
  gold        | :pale        | "gorse"
  pink        | :pale        | "foxglove"
  sky         | :pale        | "harebells"
  mint        | :pale        | "yarrow"
}

// Yarn is measured in the loops that it can make.
pub type Length = Int where 0 <= it <= longest_ball

pub const longest_ball = 600

pub data Ball { dye: Dye, length: Length }
