// The reasons for which a model is refused.

import ./showing { show_name }

// The slope of a function in one of its arguments, which are counted from 1.
pub data MissingSlope { function: Text, argument: Size }

pub type ModelError =
  // Every slope that's needed, and that no template gives.
  | missing_templates(List<MissingSlope>)
  | defined_twice(Text)
  // The name was already taken to be a variable, by an earlier formula or by its own.
  | used_before_definition(Text)
  // Slopes were asked for in a name that the model defines.
  | not_a_variable(Text)
  | repeated_variable(Text)
  // This was named for second slopes.
  | not_an_output(Text)
  | too_deep(Text)
  | wrong_argument_count(function: Text, given: Size)
  // The rest are faults in a function's template.
  | built_in(function: Text)
  | repeated_parameter(function: Text, parameter: Text)
  | not_a_parameter(function: Text, name: Text)
  | call_in_domain(function: Text, called: Text)

pub ModelError is Shown {
  fn text(self) -> Text {
    match self {
      :missing_templates(missing) => {
        named = missing.map(slope => "{show_name(slope.function)} (argument {slope.argument})")
        "there's no derivative template for {named.join(", ")}"
      }
      :defined_twice(name) => "{show_name(name)} is defined twice"
      :used_before_definition(name) => "{show_name(name)} is used before it's defined"
      :not_a_variable(name) => "{show_name(name)} is defined by the model, so it isn't a variable"
      :repeated_variable(name) => "the variable {show_name(name)} is listed twice"
      :not_an_output(name) => "{show_name(name)} isn't an output, so it can't have second slopes"
      :too_deep(name) => "{show_name(name)} nests too deeply, so give some of its parts names"
      :wrong_argument_count(function, given) => {
        "{show_name(function)} doesn't take {given.with_noun("argument", "arguments")}"
      }
      :built_in(function) => "{function} is built in, so it can't have a template"
      :repeated_parameter(function, parameter) => {
        "{show_name(function)} has two parameters named {show_name(parameter)}"
      }
      :not_a_parameter(function, name) => {
        "the template for {show_name(function)} uses {show_name(name)}, which isn't a parameter"
      }
      :call_in_domain(function, called) => {
        "the domain of {show_name(function)} calls {show_name(called)}, which isn't built in"
      }
    }
  }
}
