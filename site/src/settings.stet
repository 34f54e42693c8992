// The choices that outlast a season. A tab reads them as it opens, and then keeps its own.

// Each has its own key, so that changing one can't undo another tab's choice of the other.
pub table Setting | key: Str {
  coached         | "reef-wash-coached"
  fast            | "reef-wash-fast"
}

pub fn recall(setting: Setting) -> Bool { Storage.get(:local, setting.key) == "true" }

// If the browser has no room for it, the choice still holds until the page is closed.
pub fn remember(setting: Setting, is_on: Bool) { _ = Storage.set(:local, setting.key, "{is_on}") }
