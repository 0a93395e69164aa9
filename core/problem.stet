// The reasons for which a model is refused.

import ./showing { show_name }

pub type ModelError =
  | defined_twice(Text)
  // The name was already taken to be a variable, by an earlier formula or by its own.
  | used_before_definition(Text)
  // Slopes were asked for in a name that the model defines.
  | not_a_variable(Text)
  | repeated_variable(Text)
  | too_deep(Text)
  | wrong_argument_count(function: Text, given: Size)
  | unsupported

pub ModelError is Shown {
  fn text(self) -> Text {
    match self {
      :defined_twice(name) => "{show_name(name)} is defined twice"
      :used_before_definition(name) => "{show_name(name)} is used before it's defined"
      :not_a_variable(name) => "{show_name(name)} is defined by the model, so it isn't a variable"
      :repeated_variable(name) => "the variable {show_name(name)} is listed twice"
      :too_deep(name) => "{show_name(name)} nests too deeply, so give some of its parts names"
      :wrong_argument_count(function, given) => {
        "{show_name(function)} doesn't take {given.with_noun("argument", "arguments")}"
      }
      :unsupported => "only built-in functions are supported so far"
    }
  }
}
