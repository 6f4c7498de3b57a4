// Says what's wrong with some text, and offers what may have been meant.
pub view Complaint(message: Str, fixes: [Text], on.fix: Text, ...div) {
  <div class="complaint" ...>
    <small class="danger">{message}</small>
    for fix in fixes {
      <button class="small" on.click={on.fix(fix)}>"Use {fix}"</button>
    }
  </div>
}
