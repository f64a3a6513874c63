{
  "junctions": {
    "green": {"name": "Village Green", "height": 180, "x": 110, "y": 520},
    "mill": {"name": "Old Mill", "height": 190, "x": 290, "y": 575},
    "meadow": {"name": "Alder Meadow", "height": 205, "x": 490, "y": 540},
    "stones": {"name": "Stepping Stones", "height": 200, "x": 380, "y": 435},
    "abbey": {"name": "Abbey Ruins", "height": 220, "x": 690, "y": 575},
    "halt": {"name": "Abbey Halt", "height": 210, "x": 900, "y": 545},
    "gate": {"name": "Beech Gate", "height": 290, "x": 170, "y": 350},
    "knoll": {"name": "Larch Knoll", "height": 520, "x": 120, "y": 150},
    "hut": {"name": "Shepherd's Hut", "height": 480, "x": 360, "y": 235},
    "tarn": {"name": "Heron Tarn", "height": 410, "x": 590, "y": 350},
    "col": {"name": "Raven Col", "height": 690, "x": 570, "y": 150},
    "pike": {"name": "Grey Pike", "height": 872, "x": 770, "y": 65},
    "crag": {"name": "Eagle Crag", "height": 640, "x": 890, "y": 235},
    "falls": {"name": "Silver Falls", "height": 330, "x": 800, "y": 415}
  },
  "segments": {
    "mill-lane": {
      "name": "Mill Lane", "from": "green", "to": "mill", "distance": 1400, "climb": 20, "descent": 10, "grade": "easy",
      "directions": "Leave the green beside the inn, and follow the walled lane to the mill wheel.",
      "directions_back": "With the mill wheel behind you, follow the walled lane until it comes out beside the inn."
    },
    "mill-bridge": {
      "name": "Mill Bridge", "from": "mill", "to": "meadow", "distance": 1300, "climb": 15, "descent": 0, "grade": "easy",
      "directions": "Cross the timber footbridge, turn right, and follow the river upstream to the meadow gate.",
      "directions_back": "Follow the river downstream from the meadow gate, and cross the timber footbridge to the mill."
    },
    "mill-gorge": {
      "name": "Mill Gorge", "from": "mill", "to": "meadow", "distance": 1500, "climb": 60, "descent": 45, "grade": "hard",
      "directions": "Climb the iron rungs behind the mill race, and edge along the ledge above the gorge. It's slippery when wet.",
      "directions_back": "Take the ledge above the gorge, and climb down the iron rungs to the mill race. It's slippery when wet."
    },
    "weir-path": {
      "name": "Weir Path", "from": "mill", "to": "stones", "distance": 1100, "climb": 15, "descent": 5, "grade": "easy",
      "directions": "Keep the river on your right, and go past the weir to the stepping stones.",
      "directions_back": "Keep the river on your left, and go past the weir to the mill."
    },
    "willow-bank": {
      "name": "Willow Bank", "from": "stones", "to": "meadow", "distance": 950, "climb": 5, "descent": 0, "grade": "easy",
      "directions": "Cross the stones, and take the boardwalk through the willows to the meadow.",
      "directions_back": "Take the boardwalk through the willows, and cross the stones at its end."
    },
    "monks-trod": {
      "name": "Monks' Trod", "from": "meadow", "to": "abbey", "distance": 1600, "climb": 25, "descent": 10, "grade": "easy",
      "directions": "Follow the flagstones across three fields, toward the abbey's great window.",
      "directions_back": "From the great window, follow the flagstones across three fields to the alders."
    },
    "abbey-drive": {
      "name": "Abbey Drive", "from": "abbey", "to": "halt", "distance": 1700, "climb": 5, "descent": 15, "grade": "easy",
      "directions": "Go through the gatehouse, and down the avenue of limes to the railway platform.",
      "directions_back": "Leave the platform by the white gate, and walk up the avenue of limes to the gatehouse."
    },
    "church-path": {
      "name": "Church Path", "from": "green", "to": "gate", "distance": 1500, "climb": 110, "descent": 0, "grade": "easy",
      "directions": "Pass to the left of the church, and climb through the pasture to a gate under a big beech.",
      "directions_back": "Go down through the pasture toward the spire, and pass the church to reach the green."
    },
    "beech-wood": {
      "name": "Beech Wood", "from": "gate", "to": "stones", "distance": 1700, "climb": 15, "descent": 105, "grade": "easy",
      "directions": "Take the broad ride into the wood. Fork right at the charcoal kiln, and drop to the river.",
      "directions_back": "Climb away from the river, keep left at the charcoal kiln, and follow the broad ride to the gate."
    },
    "drove-road": {
      "name": "Drove Road", "from": "gate", "to": "hut", "distance": 1900, "climb": 200, "descent": 10, "grade": "moderate",
      "directions": "Follow the stony drove road up between its walls, and on over open moor to the hut.",
      "directions_back": "Head down over the moor to the gap in the wall, and follow the drove road to the beech."
    },
    "larch-ride": {
      "name": "Larch Ride", "from": "gate", "to": "knoll", "distance": 1700, "climb": 230, "descent": 0, "grade": "moderate",
      "directions": "Turn left along the wall, and climb steeply through the larches to the bench on the knoll.",
      "directions_back": "From the bench, go steeply down through the larches, and follow the wall to the gate."
    },
    "moor-edge": {
      "name": "Moor Edge", "from": "knoll", "to": "hut", "distance": 2000, "climb": 50, "descent": 90, "grade": "moderate", "shape": "through_a_dip",
      "directions": "Drop to the boggy saddle, cross it on the duckboards, and follow the marker posts to the hut.",
      "directions_back": "Follow the marker posts down to the duckboards, and climb the far side to the knoll."
    },
    "peat-track": {
      "name": "Peat Track", "from": "hut", "to": "tarn", "distance": 2100, "climb": 40, "descent": 110, "grade": "moderate",
      "directions": "Take the peat cutters' track over the brow. The tarn comes into view at the cairn.",
      "directions_back": "Leave the tarn by its western shore, and follow the track past the cairn to the hut."
    },
    "tarn-steps": {
      "name": "Tarn Steps", "from": "meadow", "to": "tarn", "distance": 1800, "climb": 205, "descent": 0, "grade": "moderate",
      "directions": "Cross the stile at the top of the meadow, and climb the stone steps beside the beck.",
      "directions_back": "From the outflow, take the stone steps down beside the beck to the meadow stile."
    },
    "miners-rake": {
      "name": "Miners' Rake", "from": "hut", "to": "col", "distance": 2000, "climb": 225, "descent": 15, "grade": "hard",
      "directions": "Slant up past the old levels, keeping well clear of the fenced shafts, to the cairn on the col.",
      "directions_back": "From the cairn, slant down to the left past the old levels. Keep well clear of the fenced shafts."
    },
    "tarn-screes": {
      "name": "Tarn Screes", "from": "tarn", "to": "col", "distance": 1500, "climb": 280, "descent": 0, "grade": "hard",
      "directions": "Go round the head of the tarn, and zigzag up the loose scree to the col.",
      "directions_back": "Zigzag down the loose scree, and go round the head of the tarn to its outflow."
    },
    "summit-ridge": {
      "name": "Summit Ridge", "from": "col", "to": "pike", "distance": 1800, "climb": 182, "descent": 0, "grade": "hard",
      "directions": "Follow the cairns up the broad ridge to the summit pillar.",
      "directions_back": "From the pillar, follow the cairns southwest. In mist, keep the steep ground on your right."
    },
    "eagle-edge": {
      "name": "Eagle Edge", "from": "pike", "to": "crag", "distance": 1600, "climb": 35, "descent": 267, "grade": "severe", "shape": "through_a_dip",
      "directions": "Scramble down the narrow crest, turning the pinnacle on its left. Don't try it in high wind.",
      "directions_back": "Scramble up the narrow crest, turning the pinnacle on its right. Don't try it in high wind."
    },
    "crag-zigzags": {
      "name": "Crag Zigzags", "from": "crag", "to": "falls", "distance": 1700, "climb": 0, "descent": 310, "grade": "hard",
      "directions": "Find the top of the zigzags by a lone rowan, and follow them down to the sound of the falls.",
      "directions_back": "Climb the zigzags to the right of the falls, up to a lone rowan on the crag."
    },
    "falls-walk": {
      "name": "Falls Walk", "from": "abbey", "to": "falls", "distance": 1500, "climb": 115, "descent": 5, "grade": "easy",
      "directions": "Take the graveled path behind the cloister, up the wooded glen to the viewing platform.",
      "directions_back": "Follow the graveled path down the glen, and come out behind the cloister."
    },
    "beck-side": {
      "name": "Beck Side", "from": "falls", "to": "tarn", "distance": 1600, "climb": 90, "descent": 10, "grade": "moderate",
      "directions": "Climb the steps to the left of the falls, and follow the beck up to the tarn.",
      "directions_back": "Follow the beck down from the tarn, and take the steps beside the falls."
    }
  },
  "routes": {
    "riverside": {
      "name": "Riverside Way", "grade": "easy", "start": "green",
      "summary": "A level walk up the river from the village to the abbey, with a train to bring you home.",
      "chain": ["mill-lane", "mill-bridge", "monks-trod", "abbey-drive"]
    },
    "beech-loop": {
      "name": "Beech Wood Loop", "grade": "easy", "start": "green",
      "summary": "An evening circuit from the village, at its best when the bluebells are out.",
      "chain": ["church-path", "beech-wood", "weir-path", "mill-lane"]
    },
    "falls-stroll": {
      "name": "Silver Falls Stroll", "grade": "easy", "start": "halt",
      "summary": "From the railway to the falls and back, on good paths all the way.",
      "chain": ["abbey-drive", "falls-walk", "falls-walk", "abbey-drive"]
    },
    "tarn-round": {
      "name": "Heron Tarn Round", "grade": "moderate", "start": "green",
      "summary": "Up the old drove road and over the moor to the tarn, and home along the river.",
      "chain": ["church-path", "drove-road", "peat-track", "tarn-steps", "mill-bridge", "mill-lane"]
    },
    "grey-pike": {
      "name": "Grey Pike", "grade": "hard", "start": "green",
      "summary": "The dale's highest top, up by the old mines and down by the tarn and the falls.",
      "chain": ["church-path", "drove-road", "miners-rake", "summit-ridge", "summit-ridge", "tarn-screes", "beck-side", "falls-walk", "abbey-drive"]
    },
    "skyline": {
      "name": "The Skyline", "grade": "severe", "start": "green",
      "summary": "Every top in the dale in one day, with an airy scramble to finish.",
      "chain": ["church-path", "larch-ride", "moor-edge", "miners-rake", "summit-ridge", "eagle-edge", "crag-zigzags", "falls-walk", "abbey-drive"],
      "sights": ["pike"]
    }
  }
}
