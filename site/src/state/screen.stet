// How much room there is for the music.

// These follow app.css. If they're a little out, the music is just scaled to fit.
const narrowest_with_sidebar = 960
const beside_music = 420
const beside_music_on_phone = 44

var window_width = Window.size().0

pub live music_width = F64(
  max(
    240,
    @window_width
      - (if @window_width >= narrowest_with_sidebar {
        beside_music
      } else {
        beside_music_on_phone
      }),
  )
)

task follow_window {
  loop {
    await Window.wait_for(["resize"])
    @window_width = Window.size().0
  }
}
