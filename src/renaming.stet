// Fresh file names, and a secret order for the forms.
import codec
import ./census { Questionnaire }

pub type Extension = Text
  where not it.is_empty() and it.bytes.all(byte => byte.is_letter() or byte.is_digit()),
    "must be letters and digits"

pub data Form { original: Questionnaire, fresh_name: Text }

fn suffix_of(extension: Extension?) -> Text {
  if extension is some(letters) { ".{letters}" } else { "" }
}

// Names are random, and keep nothing of the old ones, since even an extension can be one crew's
// habit. The result is shuffled, since its order decides who is withheld where there's a choice.
// Sorting by name would leave only the low names in the release, and show that there was one.
pub fn rename(questionnaires: [Questionnaire], extension: Extension?) -> List<Form> {
  // Each questionnaire gets exactly one form.
  claim is_permutation(result.map(form => form.original), questionnaires)

  // A fresh name has nothing but random bytes and the extension.
  claim every form in result {
    any Random.bytes(size) returned drawn {
      size == 16 and form.fresh_name == codec.hex(drawn) + suffix_of(extension)
    }
  }

  suffix = suffix_of(extension)
  var forms = questionnaires.map(original => Form {
    original,
    fresh_name: codec.hex(Random.bytes(16)) + suffix,
  })

  for at in 1..forms.size { forms.swap(at, Random.below(at + 1)) }
  forms
}
