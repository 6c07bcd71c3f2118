// Why a value can't be written where a template puts it.

pub type Refusal =
  | not_html
  | in_tag
  | in_comment
  | in_unquoted_attribute(Text)
  | in_code_attribute(Text)
  | in_code_element(Text)
  | outside_json_string
  | in_json_escape
  | in_script_marker
  | in_reference
  | in_percent_escape
  | after_disputed(Text)
  | chooses_script(Text)
  | unsafe_scheme(Text)
  | leaves_site(Text)
  | lengthens_host
  | leaves_folder
  | lists_pictures
  | empty_picture
  | not_a_size
  | stray_in_refresh
  | in_quoted_target
  | before_refresh
  | in_http_equiv

pub fn Refusal.message(self) -> Text {
  match self {
    :not_html =>
      "a value can't go in a .js, .mjs, .css or .json page, where HTML's escapes don't work"
    :in_tag => "a value can't follow `<`, or name a tag or an attribute"
    :in_comment => "a value can't go in an HTML comment or declaration"
    :in_unquoted_attribute(name) => "put quotes around the {name} attribute, since it holds a value"
    :in_code_attribute(name) => "a value can't go in the {name} attribute, which holds code"
    :in_code_element(name) => "a value can't go inside <{name}>, where HTML's escapes don't work"
    :outside_json_string => "a value in JSON has to be in a string, so put it between double quotes"
    :in_json_escape => `a value can't go in the middle of a JSON escape, such as \" or \u00e9`
    :in_script_marker =>
      "an empty value can't be in the middle of a `</script>`, `<!--`, `<script>` or `-->`"
    :in_reference => "this value would continue the `&` before it; write that as `&amp;`"
    :in_percent_escape =>
      "this value would continue the `%` before it in the link; write that as `%25`"
    :after_disputed(part) =>
      "a value can't follow the markup in {part}, which a browser may read as either text or tags"
    :chooses_script(tag) => "a value can't choose the address in <{tag}>, so it has to follow a `?`"
    :unsafe_scheme(scheme) => "a value can't make, or be part of, a link that begins with {scheme}:"
    :leaves_site(link) =>
      "a value that is empty or ends in / makes this link lead to another site: {link}"
    :lengthens_host =>
      "a value can't lengthen a link's host or port, so write the `/` in the template"
    :leaves_folder =>
      "a value in a link's path can't make a . or .., which would name another folder"
    :lists_pictures =>
      "a value can't be a list of pictures, or have a comma at either end, so use a loop"
    :empty_picture => "a value can't leave a picture's address empty, or with a comma at either end"
    :not_a_size => "a value in a picture's size can have only digits and dots"
    :stray_in_refresh => "a value in a refresh has to be the delay, in digits, or follow `url=`"
    :in_quoted_target => "a value can't be in a refresh's address if that begins with a quote"
    :before_refresh =>
      `put http-equiv="refresh" before the content attribute, since that holds a value`
    :in_http_equiv =>
      "a value can't go in http-equiv, which decides what the content attribute means"
  }
}
