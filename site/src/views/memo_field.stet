import icons { Icon }
import ../rules/codebook { CodeId, Memo }
import ../state/desk
import ../state/memos { Subject }

pub view MemoField(subject: Subject, saved: Str, ...textarea) {
  <textarea
    value={memos.unsaved_text(subject) else saved}
    on.input={memos.write(subject, value)}
    on.blur={memos.save()}
    ...
  ></textarea>
}

pub view CodeMemos(id: CodeId, saved: [Memo]) {
  fn add() {
    Window.focus("memo-{saved.size}")
    desk.change((edit study) => study.write_memo(id, saved.size, ""))
  }

  <div class="code-memos">
    for index, memo in saved key index {
      <div class="slip">
        <MemoField
          id="memo-{index}"
          class="on-slip"
          aria-label="Memo {index + 1}"
          placeholder="What does this code mean? What are you noticing?"
          subject={:code(id, index)}
          saved={memo.text}
        />
        <button
          class="ghost icon small"
          aria-label="Delete memo {index + 1}"
          on.click={desk.change((edit study) => study.remove_memo(id, index))}
        >
          <Icon name={icons.x}/>
        </button>
        if memo.origin is some(origin) { <small>"First written on “{origin}”"</small> }
      </div>
    }
    <button class="ghost small add" on.click={add()}><Icon name={icons.plus}/>"Add a memo"</button>
  </div>
}
