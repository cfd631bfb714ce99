// Whether any launcher holds this run, in the records folder named top.
pub fn is_held(run: Int) -> Bool {
  _lock = io.lock("top/run-{run}/", 0s) catch io.Error { reason: :busy, .. } { return true }
  false
}
