// The groups of fields in the rule editor.
import text_search
import widgets/combobox
import widgets/range_slider { Range }
import ../rules/mixes { amount_step, max_amount }
import ../rules/places { Place }
import ../rules/wishes { Counted }
import ../words/clause_words { counted_name }
import ./clause_form { ClauseForm, TestKind, TypedAmount, WishKind }

const countable: List<Counted> = [
  :small, :only(:fifty), :only(:hundred), :only(:two_hundred), :only(:five_hundred),
]

pub view WishFields(edit draft: ClauseForm) {
  <fieldset>
    <legend>"Preference"</legend>
    <div class="sentence">
      <select
        aria-label="Kind of preference"
        value={@draft.wish_kind}
        on.change={@draft.set_wish_kind(value)}
      >
        for kind in WishKind.all { <option value={kind.name}>{kind.label}</option> }
      </select>
      if @draft.wish_kind.has_count {
        <input
          aria-label="How many notes"
          aria-invalid={@draft.has_bad_count()}
          inputmode="numeric"
          value={edit @draft.count}
        />
        <NotesSelect
          label="Notes to count"
          chosen={@draft.counted}
          on.choose={@draft.set_counted(value)}
        />
      }
    </div>
    <small class="muted">{@draft.wish_kind.hint}</small>
  </fieldset>
}

pub view StockFields(edit draft: ClauseForm) {
  // Only a field that's tied to a var keeps text that isn't a mark yet.
  var mark = @draft.mark

  <fieldset>
    <legend>"Remaining stock"</legend>
    <div class="sentence">
      <select
        aria-label="Stock condition"
        value={@draft.test_kind}
        on.change={@draft.set_test_kind(value)}
      >
        for kind in TestKind.all { <option value={kind.name}>{kind.label}</option> }
      </select>
      if @draft.test_kind != :always {
        <NotesSelect
          label="Notes to watch"
          chosen={@draft.watched}
          on.choose={@draft.set_watched(value)}
        />
        <span>"are below"</span>
        <input
          aria-label="Low mark"
          inputmode="numeric"
          value={edit @mark}
          on.input={@draft.set_mark(@mark)}
        />
      }
    </div>
  </fieldset>
}

view NotesSelect(label: Str, chosen: Counted, on.choose: Counted) {
  <select
    aria-label={label}
    value={Int(countable.find(chosen) else 0)}
    on.change={on.choose(countable[value])}
  >
    for n, counted in countable key n {
      <option value="{n}">
        "{counted_name(counted)} notes{if counted == :small { " ($50 + $100)" } else { "" }}"
      </option>
    }
  </select>
}

fn option_for(place: Place) -> combobox.Option {
  combobox.Option { value: place.name, label: place.label }
}

pub view PlaceFields(edit chosen: List<Place>, edit search: Text) {
  <fieldset>
    <legend>"Location"</legend>
    <combobox.MultiSelect
      aria-label="Locations"
      placeholder={if @chosen.is_empty() { "Everywhere" } else { "" }}
      chosen={@chosen.map(option_for)}
      options={Place.all
        .filter(place => text_search.contains(place.label, @search))
        .map(option_for)}
      on.search={@search = value}
      on.change={@chosen = value.filter_map(option => Place.from_name(option.value))}
    />
  </fieldset>
}

// The fields decide what's saved. The slider can't show what's half typed, so it has its own range.
pub view AmountFields(edit smallest: TypedAmount, edit largest: TypedAmount) {
  var thumbs = Range {
    low: @smallest.amount() else amount_step,
    high: @largest.amount() else max_amount,
  }

  var last_thumbs = @thumbs

  fn follow_fields() {
    (low, high) = (@smallest.amount() else @thumbs.low, @largest.amount() else @thumbs.high)
    if low <= high { @thumbs = Range { low, high } }
    @last_thumbs = @thumbs
  }

  // Moving one thumb leaves whatever she has typed for the other end.
  fn follow_slider() {
    if @thumbs.low != @last_thumbs.low { @smallest = TypedAmount.of(@thumbs.low) }
    if @thumbs.high != @last_thumbs.high { @largest = TypedAmount.of(@thumbs.high) }
    follow_fields()
  }

  <fieldset>
    <legend>"Amounts"</legend>
    <div class="sentence" on.input={follow_fields()}>
      <span>"From"</span>
      <AmountField label="Smallest amount" typed={edit @smallest}/>
      <span>"to"</span>
      <AmountField label="Largest amount" typed={edit @largest}/>
    </div>
    <range_slider.Slider
      min={amount_step}
      max={max_amount}
      step={amount_step}
      low_label="Smallest amount, on the slider"
      high_label="Largest amount, on the slider"
      value={edit @thumbs}
      on.input={follow_slider()}
    />
  </fieldset>
}

view AmountField(label: Str, edit typed: TypedAmount) {
  <div class="input">
    "$"
    <input
      aria-label={label}
      aria-invalid={@typed.amount() is none}
      inputmode="numeric"
      value={edit @typed.text}
    />
  </div>
}
