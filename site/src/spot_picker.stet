// Where a junction goes on the sketch map.
import editing { Draft }
import ../../share/atlas { Atlas }
import ../../share/trail { MapX, MapY, map_height, map_width }
import ./layout { Field }
import ./map_geometry { whole_map }
import ./trail_map { MapSheet, Marks }

// The sliders do for a keyboard what a click on the map does. `chosen` segments are picked out.
pub view SpotPicker(
  atlas: Atlas,
  edit x: Draft<MapX>,
  edit y: Draft<MapY>,
  chosen: List<Text> = [],
) {
  fn move_to(click: PointerEvent) {
    across = F64(whole_map.left) + click.x / click.width * F64(whole_map.width)
    down = F64(whole_map.top) + click.y / click.height * F64(whole_map.height)
    @x.set(MapX(across.round().to_int_clamped(0, map_width)))
    @y.set(MapY(down.round().to_int_clamped(0, map_height)))
  }

  <p class="muted">"Click the sketch map where it belongs."</p>
  <div class="spot-picker" role="presentation" on.click={move_to(event)}>
    <MapSheet atlas={atlas} marks={Marks { chosen }} frame={whole_map}>
      if @x.value() is some(across) and @y.value() is some(down) {
        <circle class="pin" cx={across} cy={down} r="0.6em"/>
      }
    </MapSheet>
  </div>
  <div class="fields">
    <Field label="West to east" type="range" min="0" max={map_width} value={edit @x}/>
    <Field label="North to south" type="range" min="0" max={map_height} value={edit @y}/>
  </div>
}
