import test_tabs
import ./helpers { visit }

with test_tabs

test "a browser with no GPU is told so" {
  expect visit().is_visible("This page needs WebGPU to show the ride.")
}
