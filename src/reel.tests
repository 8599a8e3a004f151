fn reel_of(first: Int, last: Int) -> Reel { Reel { frames: Spell { first, last }, length: 10s } }

type Step = Int where -4 <= it <= 4

test "playing the keyframes passes near every frame" (steps: List<(Step, Step)>) {
  var samples: List<List<F64>> = [[0.0, 0.0]]
  for i, (x, y) in steps {
    samples.push([samples[i][0] + F64(x) / 10.0, samples[i][1] + F64(y) / 10.0])
  }

  keys = reel_of(0, steps.size).keyframes(0.25, frame => samples[frame])
  expect keys[0].frame == 0 and keys[keys.size - 1].frame == steps.size
  for k in 1..keys.size {
    (from, to) = (keys[k - 1], keys[k])
    expect from.frame < to.frame
    for frame in from.frame..=to.frame {
      share = F64(frame - from.frame) / F64(to.frame - from.frame)
      for i in 0..2 {
        expect position.mix(from.values[i], to.values[i], share).is_near(samples[frame][i], 0.2501)
      }
    }
  }
}

test "steady motion needs only its ends" {
  svg = reel_of(10, 110).moved("", frame => Vector { x: F64(frame), y: 5.0 })
  expect svg.text().contains("keyTimes='0;1' values='10 5;110 5'")
}

test "a turn through south doesn't spin back" {
  svg = reel_of(0, 20).turned("", frame => toward(170.0 + F64(frame)))
  expect svg.text().contains("values='170;190'")
}

test "content shows from a spell's first frame through its last" {
  shown = [Spell { first: 2, last: 4 }]
  expect reel_of(0, 10).shown_in("x", shown).text().contains("keyTimes='0;0.2;0.5' values='0;1;0'")
  expect reel_of(3, 7).shown_in("x", shown).text().contains("keyTimes='0;0.5' values='1;0'")
  expect reel_of(4, 4).shown_in("x", shown).text() == "<g opacity='1'>x</g>"
  expect reel_of(5, 10).shown_in("x", shown).text() == ""
}

test "a caption writes each wording once" {
  svg = reel_of(0, 4).caption(frame => if frame == 2 { "b" } else { "<a>" })
  expect svg.text().count("<text>") == 2
  expect svg.text().contains("keyTimes='0;0.5;0.75' values='1;0;1'/>\n<text>&lt;a&gt;")
}
