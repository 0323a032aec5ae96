import ../answers { Question }
import ../desk

// The field for a typed answer. Its hint gives way to a complaint while the answer can't be used.
pub view Field(question: Question, before: Str = "", after: Str = "", hint: Str = "", ...input) {
  live text = desk.item.text(question, desk.day_shown)

  // An item can be sold after its deadline, and then there's nothing left to mend.
  live is_wrong = not desk.is_sold and desk.item.is_wrong(question, desk.day_shown)

  <div class="field">
    <label for={question.name}>{question.label}</label>
    <div class="input">
      if before != "" { <span aria-hidden="true">{before}</span> }
      <input
        id={question.name}
        autocomplete="off"
        disabled={desk.is_sold}
        aria-invalid={@is_wrong}
        aria-describedby="about-{question.name}"
        value={@text}
        on.input={desk.enter(question, value)}
        ...
      />
      if after != "" { <span aria-hidden="true">{after}</span> }
    </div>
    <small id="about-{question.name}" class.wrong={@is_wrong} aria-live="polite">
      if @is_wrong { {question.complaint} } else { {hint} }
    </small>
  </div>
}

pub view MoneyField(question: Question, hint: Str = "", placeholder: Str = "") {
  <Field question={question} before="$" hint={hint} inputmode="decimal" placeholder={placeholder}/>
}
