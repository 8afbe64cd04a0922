import icons { Icon }
import widgets/dialog
import widgets/shortcuts
import widgets/tabs
import widgets/toasts
import widgets/tooltips
import ./state/document
import ./state/navigation { Screen }
import ./state/saves
import ./views/clash_notice { ClashNotice }
import ./views/importing { RefusalDialog }
import ./views/leave_guard { LeaveGuard }
import ./views/offer_list { OfferList }
import ./views/pairing_grid { PairingGrid }
import ./views/past_orders { PastOrdersScreen }
import ./views/product_table { ProductTable }
import ./views/sequence_list { SequenceList }
import ./views/stress_test { StressTest }
import ./views/test_bench { TestBench }
import ./views/toolbar { Toolbar }
import ./views/unread_notice { UnreadNotices }

// A saved shop that couldn't be read is only discarded once the owner has agreed.
claim before document.discard_unreadable(_) { dialog.confirm returned true }
claim before saves.erase_unreadable(_) { dialog.confirm returned true }

type Shortcut = undo | redo

const commands = [
  shortcuts.Command { id: Shortcut.undo, label: "Undo", keys: "mod+z" },
  shortcuts.Command { id: Shortcut.redo, label: "Redo", keys: "mod+shift+z" },
]

view Page() {
  var listener = shortcuts.Listener()

  fn press(key: KeyEvent) {
    match (@listener.press(key, commands) else return) {
      :undo => document.step_back()
      :redo => document.step_forward()
    }
  }

  <div class="app" on.keydown={press(event)}>
    <header class="top-bar screen-only">
      <h1><Icon name={icons.layers}/>"Discount Stacking Tester"</h1>
      <tabs.Tabs
        id="screens"
        class="screens"
        aria-label="Screens"
        items={Screen.all}
        selected={navigation.screen}
        on.select={navigation.go_to(value)}
      >
        view label(screen) { {screen.label} }
      </tabs.Tabs>
      <Toolbar/>
    </header>
    <ClashNotice/>
    <UnreadNotices/>
    <div class="workspace">
      <OfferList/>
      <main>
        <tabs.Panel id="screens">
          match navigation.screen {
            :carts => <TestBench/>
            :combinations => <div class="stack"><PairingGrid/><SequenceList/></div>
            :stress_test => <StressTest/>
            :past_orders => <PastOrdersScreen/>
            :products => <ProductTable/>
          }
        </tabs.Panel>
      </main>
    </div>
    if document.is_unsaved { <LeaveGuard/> }
    <RefusalDialog/>
    <dialog.ConfirmDialog/>
    <toasts.ToastList/>
    <tooltips.Tooltips/>
  </div>
}
