import router

// While this is drawn, the browser asks before it closes or reloads the page.
pub view LeaveGuard() {
  task ask { await router.ask_before_leaving("Leave without saving?") }
}
