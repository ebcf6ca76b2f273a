import test_tabs { open_tab }
import ./helpers/looking { color_at }
import ./helpers/tabs { open_savanna, pass_time }

with test_tabs

test "there's a blue sky over a green plain, even after the GPU has been lost" {
  set_time_limit(12m)
  tab = open_savanna()
  for _ in 0..2 {
    (sky, grass) = (color_at(tab, 400.0, 4.0), color_at(tab, 10.0, 260.0))
    expect sky.b > sky.r + 50 and grass.g > grass.b + 20
    tab.lose_gpu(missing_for: 1s)
    pass_time(tab, 5s)
  }
}

test "a browser without WebGPU is told so" {
  expect open_tab("/").is_visible("This page needs WebGPU.")
}
