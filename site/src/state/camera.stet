// Where the picture is looking.
import ../geometry/point { root_of }
import ../geometry/viewport { Frame }
import ./study

var window_width = Window.size().0

task watch_window {
  loop {
    await Window.wait_for(["resize"])
    @window_width = Window.size().0
  }
}

// A phone gets a picture of fewer units, so that its labels stay large enough to read.
live frame = if @window_width <= 640 {
  Frame { width: 420.0, height: 300.0 }
} else {
  Frame { width: 900.0, height: 400.0 }
}

pub live viewport = @frame.showing((study.first?.steps else []).map(step => root_of(step.form)))
