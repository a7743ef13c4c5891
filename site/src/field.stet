// A labelled field for a number. It sends only valid values. For any other it says what's wrong and
// goes back to what it had, so it never shows a figure that isn't the one being used.
import fields { Fields }
import widgets/toasts
import ./entry { read_number }

// `owner` tells apart the fields of different lots or tanks, for a screen reader. A phone's keypad
// for numbers may have no minus, so a field that `is_signed` gets the whole keyboard.
pub view NumberField<T: Fields + Shown + Copy + Owned>(
  label: Str,
  unit: Str,
  number: T,
  on.change: T,
  owner: Str = "",
  is_signed: Bool = false,
  is_disabled: Bool = false,
) {
  fn submit(typed: Str) {
    valid = read_number<T>(typed) catch misread {
      return toasts.show("{misread.why} It's still {number}.", kind: :error)
    }

    on.change(valid)
  }

  <label class="field">
    {label}
    <span class="input">
      <input
        aria-label={if owner.is_empty() { "{label}" } else { "{label} of {owner}" }}
        autocomplete="off"
        inputmode={if is_signed { "text" } else { "decimal" }}
        disabled={is_disabled}
        value="{number}"
        on.change={submit(value)}
      />
      <span class="unit">{unit}</span>
    </span>
  </label>
}
