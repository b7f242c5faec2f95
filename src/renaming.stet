// Fresh file names, and the secret order that comes with them.
import codec
import ./census { Questionnaire }

pub type Extension = Text
  where not it.is_empty() and it.bytes.all(byte => byte.is_letter() or byte.is_digit()),
    "must be letters and digits"

pub data Form { original: Questionnaire, fresh_name: Text }

fn suffix_of(extension: Extension?) -> Text {
  if extension is some(letters) { ".{letters}" } else { "" }
}

// Names are random, and keep nothing of the old ones, since even an extension can be one crew's
// habit. The result is sorted by them. Later steps keep to that order wherever a researcher could
// see one, as in the numbers of pools and inodes.
pub fn rename(questionnaires: [Questionnaire], extension: Extension?) -> List<Form> {
  // Each questionnaire gets exactly one form.
  claim is_permutation(result.map(form => form.original), questionnaires)

  // A fresh name has nothing but random bytes and the extension.
  claim every form in result {
    any Random.bytes(size) returned drawn {
      size == 16 and form.fresh_name == codec.hex(drawn) + suffix_of(extension)
    }
  }

  // Their order is that of the fresh names.
  claim every at in 1..result.size { result[at - 1].fresh_name <= result[at].fresh_name }

  suffix = suffix_of(extension)
  var forms = questionnaires.map(original => Form {
    original,
    fresh_name: codec.hex(Random.bytes(16)) + suffix,
  })

  forms.sort_by(form => form.fresh_name[..])
  forms
}
