// The prompt that keeps the act in the book under a name.
import extra/term_ui as ui
import ./app { App, Prompt }
import ./book { Problem }

const dialog_width = 64

// Shows the prompt, and returns it as it's left, or none once it's closed.
pub fn ask_for_name(edit state: App, take prompt: Prompt) -> Prompt? {
  var is_open = true
  ui.dialog("prompt", "Keep this act", width: :fixed(dialog_width), () => {
    name = copy prompt.typed.trim_chars(" ")
    var is_accepted = false
    if prompt.is_confirming {
      if confirm("Replace \"{name}\"?") is some(is_yes) {
        (is_accepted, prompt.is_confirming) = (is_yes, false)
      }
    } else {
      ui.row(gap: 1, () => {
        ui.label("Name:")
        if ui.text_input("name", edit prompt.typed) {
          prompt.problem = none
          prompt.is_confirming = state.book.has_named(name)
          is_accepted = not prompt.is_confirming
        }
      })

      ui.label(prompt_hint(prompt.problem))
    }

    if is_accepted {
      state.keep_act(name) catch problem { prompt.problem = problem }
      is_open = prompt.problem is not none
    }

    if ui.is_pressed(:escape) { is_open = false }
  })

  if is_open { prompt } else { none }
}

table prompt_hint(problem: Problem?) -> Str {
  none                 => "Enter keeps it in the book, and Esc goes back to the ring."
  some(:blank_name)    => "A name can't be blank."
  some(:long_name)     => "A name can't have more than 20 characters."
  some(:odd_character) => "A name can only have printable ASCII characters."
  some(:reserved_name) => "That name is reserved for an entry that keeps itself."
  some(:full)          => "The book is full. Replace or delete one of its 30 acts."
}

// Returns true at a y, and false at any other key. Esc and Ctrl-C are left to do their usual work.
fn confirm(question: Str) -> Bool? {
  ui.label("{question} (y/n)")
  var answer: Bool? = none
  ui.intercept_keys(event => {
    if event is :key(key, mods) and key is not :escape and not mods.has_ctrl {
      answer = key == :char('y')
    }

    answer is not none
  })

  answer
}
