// A labelled field for a number. It sends only valid values, and says what's wrong with any other.
import fields { Fields }
import page
import ./entry { read_number }

// `owner` tells apart the fields of different lots or tanks, for a screen reader. A phone's keypad
// for numbers may have no minus, so a field that `is_signed` gets the whole keyboard.
pub view NumberField<T: Fields + Shown + Equal + Copy + Owned>(
  label: Str,
  unit: Str,
  number: T,
  on.change: T,
  owner: Str = "",
  is_signed: Bool = false,
) {
  var id = page.uuid()

  // An entry that was turned down stays in the field to be corrected, with the reason.
  var refused: (Text, Text)? = none

  task forget_refusal {
    restart on number

    @refused = none
  }

  fn submit(typed: Str) {
    @refused = none
    valid = read_number<T>(typed) catch misread {
      @refused = (typed, misread.why)
      return
    }

    on.change(valid)
  }

  <div class="field">
    <label>
      {label}
      <span class="input">
        <input
          aria-label={if owner.is_empty() { "{label}" } else { "{label} of {owner}" }}
          aria-invalid={@refused is not none}
          aria-describedby="problem-{@id}"
          autocomplete="off"
          inputmode={if is_signed { "text" } else { "decimal" }}
          value={if @refused is some((typed, _)) { typed } else { "{number}" }}
          on.change={submit(value)}
        />
        <span class="unit">{unit}</span>
      </span>
    </label>
    if @refused is some((_, why)) {
      <small class="problem" id="problem-{@id}" role="alert">"{why} It's still {number}."</small>
    }
  </div>
}
