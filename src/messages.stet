// The wording of what a run says on standard error as it goes. A failure that ends the run is
// worded beside its own type.
import ./widths { MissingWidth }
import ./zeros

// This names the character as the table has to.
pub fn missing_width(offset: Size, missing: MissingWidth) -> Text {
  "no width for {missing.font_name} {missing.code}, which is set at byte {offset}"
}

// The warning for a stretch of zeros.
pub fn overwritten(start: Size) -> Text {
  "{zeros.min_stretch} or more commands in a row are zeros from byte {start},"
    + " so this page may have been overwritten"
}

// The warning for a text that has the letters of a ligature.
pub const ligatures = "--find may miss matches that are set with a ligature."
  + ` In cmr10, ff, fi, fl, ffi and ffl are \x0b to \x0f`
