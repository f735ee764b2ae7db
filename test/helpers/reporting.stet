// For the scripts that are written in Stet.

// Says why a script has failed, and returns its exit code.
pub fn failed(why: Str) -> u8 {
  Log.line("{why}")
  1
}
