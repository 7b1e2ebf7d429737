// The guide and the chosen season, as they're kept in this browser for all of its tabs.
import storage
import ./rules/guide { Guide }
import ./rules/sample
import ./rules/traits { Season }

// `on.change` follows every save of either, in this tab or another. If it's another tab that saved
// the guide, `on.outside_edit` comes first.
pub helper slots(on.outside_edit, on.change) {
  live guide_slot = storage.slot("guide", sample.park, from_text: guide.read, on.outside_change: {
    on.outside_edit()
    on.change()
  })

  live season_slot = storage.slot("season", Season.summer, on.outside_change: on.change())

  pub live guide: Guide = @guide_slot.value
  pub live is_unreadable = @guide_slot.is_unreadable
  pub live season: Season = @season_slot.value

  pub fn set_guide(changed: Guide) {
    @guide_slot.set(changed)
    on.change()
  }

  pub fn set_season(chosen: Season) {
    @season_slot.set(chosen)
    on.change()
  }

  pub fn read_again() { @guide_slot.read_again() }

  // Returns the latest saved text that couldn't be read. The slot sets that aside when it next
  // saves.
  pub fn unread_text() -> Text? {
    Storage.get(:local, if @is_unreadable { "guide" } else { "guide.unread" })
  }
}
