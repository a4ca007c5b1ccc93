// The giants that players walk. `mark` is a giant's letter on the map.
pub table Giant | title: Str | mark: Str {
  surt          | "Surt"     | "s"
  thrym         | "Thrym"    | "t"
  wade          | "Wade"     | "w"
  ymir          | "Ymir"     | "y"
}
