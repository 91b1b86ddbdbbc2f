// Choosing whom a grant is for. An account can have any name, even one that looks like an address,
// so only its own address says whose it is.
import text_search { equals_no_case }
import widgets/combobox { Option }
import ../../src/people { Person }

// Enter only picks someone whose whole address has been typed. Otherwise the curator has to choose.
pub view ScholarPicker() {
  live everyone = Server.people.list()
  live scholars =
    @everyone.map(all => all.filter(person => person.role is :scholar and not person.is_disabled))
  var typed = ""

  <div>
    <label>
      "Scholar"
      <combobox.SearchableSelect
        name="scholar_id"
        options={@scholars.map(all => options_for(all, @typed))}
        mode={if is_an_address(@scholars else [], @typed) { :auto_highlight } else { :suggest }}
        no_options="No such scholar. Invite them under People."
        placeholder="Name or email"
        required
        on.search={@typed = value.trim()}
      />
    </label>
  </div>
}

fn options_for(scholars: [Person], typed: Str) -> List<Option> {
  // Nothing comes before a scholar's own address, so no name can hide it or pass for it.
  claim every option in result {
    any person in scholars {
      option.value == person.id and option.label.starts_with(person.email)
    }
  }

  // A scholar's whole address offers them, and nobody else.
  claim if any person in scholars { equals_no_case(person.email, typed) } {
    not result.is_empty() and every option in result {
      any person in scholars {
        option.value == person.id and equals_no_case(person.email, typed)
      }
    }
  }

  if is_an_address(scholars, typed) {
    scholars.filter(person => equals_no_case(person.email, typed)).map(option_for)
  } else {
    scholars.map(option_for).filter(option => text_search.contains(option.label, typed))
  }
}

fn is_an_address(scholars: [Person], typed: Str) -> Bool {
  scholars.any(person => equals_no_case(person.email, typed))
}

fn option_for(person: Person) -> Option {
  Option { value: person.id, label: "{person.email} ({person.name})" }
}
