// A field for a pasted table, with its bad lines marked and explained.
import uploads
import extra/code_view { CodeField, Mark }
import widgets/toasts
import ../formats/lines { Problem }

const most_listed = 4

pub view PasteField(
  label: Str,
  placeholder: Str,
  edit text: Text,
  problems: [Problem],
  is_first: Bool = false,
  children: view(),
) {
  action open_file(file: File) {
    queue if running

    if await Files.read_text(file) is some(contents) {
      @text = contents
    } else {
      toasts.show("{Files.name(file)} isn't UTF-8 text. Save it as CSV first.", kind: :error)
    }
  }

  <section class="paste-field" aria-label="{label} to paste">
    <header>
      <h3>{label}</h3>
      <uploads.FileButton
        class="link"
        aria-label="Open a file of {label.lower_ascii()}"
        accept=".csv,.tsv,.txt"
        multiple={false}
        on.files={for file in value { open_file(file) }}
      >
        "Open a file"
      </uploads.FileButton>
    </header>
    <p class="muted">children()</p>
    <CodeField
      aria-label={label}
      autofocus={is_first}
      placeholder={placeholder}
      value={edit @text}
      marks={marks_for(@text, problems)}
    />
    if not problems.is_empty() {
      <ul class="problems danger">
        for i, problem in problems[..min(problems.size, most_listed)] key i {
          <li>"Line {problem.line}: {problem.message}"</li>
        }
        if problems.size > most_listed { <li>"And {problems.size - most_listed} more."</li> }
      </ul>
    }
  </section>
}

fn marks_for(text: Str, problems: [Problem]) -> List<Mark> {
  lines = text.lines()
  problems.filter_map(problem => Mark {
    line: problem.line,
    start: 0,
    end: (try lines.get(problem.line - 1)).size,
  })
}
