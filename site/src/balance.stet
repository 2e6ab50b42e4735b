// Two bars that grow apart from one line, for a lesson's supporting and contrary projects. A bar of
// `longest` projects fills its half, so balances that share it can be compared by eye.
pub view Balance(supporting: Int, contrary: Int, longest: Int) {
  <div class="balance">
    <div class="supports">
      <i style.width="{100 * supporting / max(longest, 1)}%"></i><span>"{supporting} for"</span>
    </div>
    <div class="contradicts">
      <i style.width="{100 * contrary / max(longest, 1)}%"></i><span>"{contrary} against"</span>
    </div>
  </div>
}
