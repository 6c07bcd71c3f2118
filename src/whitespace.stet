// The kinds of whitespace, and why they differ. Each difference changes some answer.
//
// One more kind is the library's. Between the words inside `{{ … }}` or `{% … %}`, its scanner
// skips a form feed as well as `whitespace`. Nothing there reaches the page.

// What an author lays out a template or a plan with, and what comes with a pasted address. Any
// other character, even a form feed or a no-break space, is taken to be meant, and reaches the
// page.
pub const whitespace = ascii_set(" \t\n\r")

// What may share a line with a tag that is alone on it. It has no line breaks, so that only the
// tag's own line is left out.
pub const indentation = ascii_set(" \t")

// What a browser takes for a space in a tag, or between addresses. The HTML standard adds the form
// feed, so this has to.
pub inline fn is_html_space(byte: u8) -> Bool { byte is ' ' | '\t' | '\n' | '\r' | 0x0c }

// What a browser ignores anywhere in a link, by the URL standard. A space there is kept.
pub inline fn is_ignored_in_link(char: Char) -> Bool { char is '\t' | '\n' | '\r' }

// What a browser ignores at either end of a link, which is also any control character below a
// space.
pub inline fn is_ignored_around_link(char: Char) -> Bool { char <= ' ' }

// Whether there is nothing for an author to see, which goes for Unicode's spaces too. This is for
// text that can never reach the page, where refusing something invisible would only puzzle them.
pub fn is_invisible(text: Str) -> Bool { text.is_blank() }
