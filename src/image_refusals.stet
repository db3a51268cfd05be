// Why an uploaded file isn't accepted.
pub type Refusal =
  | unknown_format
  | damaged
  | no_pixels
  // Its Exif data has viewers rotate or mirror it. Some obey that and some don't, so no crop's
  // coordinates would be right for them all.
  | turned
  | garbled_exif
  | profiles_too_large
