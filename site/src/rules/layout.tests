fn sample(seed: Int) -> Village {
  var rng = random.new(seed)
  things = rng.sample(Thing.all, 12)
  scatter(edit rng, things, 3)
}

fn with_growth(village: Village, growth: Int) -> Village {
  Village {
    ..village,
    groves: village.groves.map(it => Grove { ..it, radius: it.radius + growth }),
  }
}

test "landmarks stay on the page, and clear of each other and the groves" {
  village = sample(each(0..30))
  for landmark in village.landmarks {
    expect 75 <= landmark.at.x <= 925 and 75 <= landmark.at.y <= 625
    expect village.landmarks.count(other => distance(other.at, landmark.at) < 138.0) == 1
    expect village.groves.all(grove => distance(grove.center, landmark.at) > F64(grove.radius + 70))
  }
}

test "no choice hangs on the edge of a grove, or on a small difference in distance" {
  village = sample(each(0..30))
  for from in village.landmarks.map(it => it.at) + [village.start] {
    for stroke in Stroke.all {
      found = village.pick(from, stroke)
      expect with_growth(village, 12).pick(from, stroke) == found
      expect with_growth(village, -12).pick(from, stroke) == found

      picked = found else continue
      others = Village { ..village, landmarks: village.landmarks.filter(it => it != picked) }
      runner_up = others.pick(from, stroke) else continue
      expect distance(from, runner_up.at) >= 1.15 * distance(from, picked.at)
    }
  }
}
