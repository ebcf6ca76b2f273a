import test_tabs { BrowserTab, TestColor, css, open_blank_tab, open_tab, wait }

with test_tabs

const width = 640
const height = 400

// The GPU is slow here, so it only draws when a test is about to look.
fn open_savanna() -> BrowserTab {
  tab = open_blank_tab()
  tab.add_gpu()
  tab.resize(width, height)
  tab.set_frame_rate(10)
  tab.visit("/")
  pass_time(tab, 500ms)
  tab
}

fn pass_time(tab: BrowserTab, time: Duration) {
  tab.set_gpu_drawing(false)
  wait(time - 200ms)
  tab.set_gpu_drawing(true)
  wait(200ms)
}

fn color_at(tab: BrowserTab, x: F64, y: F64) -> TestColor { tab.color_at(css("canvas"), x, y) }

test "there's a blue sky over a green plain, even after the GPU has been lost" {
  set_time_limit(3m)
  tab = open_savanna()
  for _ in 0..2 {
    (sky, grass) = (color_at(tab, 400.0, 4.0), color_at(tab, 10.0, 260.0))
    expect sky.b > sky.r + 50 and grass.g > grass.b + 20
    tab.lose_gpu(missing_for: 1s)
    pass_time(tab, 5s)
  }
}

test "a browser without WebGPU is told so" {
  expect open_tab("/").is_visible("This page needs WebGPU.")
}
