import ./samples { walk }

const box = Box { left: 10.0, top: 20.0, width: 100.0, height: 40.0 }

fn face_on(steps: Str) -> Picture {
  view.of(walk(steps), space.face_on)?.picture() else panic("it's flat")
}

test "the shape's up is the page's up, and it's centered in its box" {
  black = Paint { dark: [0, 0, 0], light: [0, 0, 0] }
  white = Paint { dark: [255, 255, 255], light: [255, 255, 255] }
  drawn = draw(face_on("RU"), box, 10.0, 1.0, cube => if cube == 2 { white } else { black })
  expect drawn.text().count("<polygon") == 3
  expect drawn.text().contains(`<polygon points="60,40 70,40 70,30 60,30" fill="#ffffff"/>`)
  expect drawn.text().contains(`<polygon points="50,50 60,50 60,40 50,40" fill="#000000"/>`)
}

test "the shared scale fits the widest and the tallest view" {
  expect shared_scale([face_on("RRRR")], box) == 20.0
  expect shared_scale([face_on("RRRR"), face_on("UUU")], box) == 10.0
  expect shared_scale([face_on("R")], box) == largest_scale
}

test "a cube's three faces get three shades" {
  cube = view.of(walk(""), space.upright(30.0, 25.0)) else panic("one cube can't hide")
  expect Set.of(cube.faces.map(face => shade(face, blue))).size == 3
}
