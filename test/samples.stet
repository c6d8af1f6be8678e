// What the tests in src/ share with the scripts, which can't import src/helpers.tests.

// A post on one tag with this text counts as 1024 bytes.
pub const kilobyte_text: Text = "x".repeat(1024 - 2 * 96)
