// Why rounding doesn't spoil a reading of a power table.
part of tables

proof fn blend_is_on_lines(
  a: Megawatts,
  b: Megawatts,
  c: Megawatts,
  d: Megawatts,
  across: F64,
  down: F64,
) {
  require 0 <= across <= 1, 0 <= down <= 1

  spec blended =
    (a * (1 - across) + b * across) * (1 - down) + (c * (1 - across) + d * across) * down
  claim (blended - along(along(a, b, across), along(c, d, across), down)).abs() <= 1e-6
  claim blended >= 0
}
