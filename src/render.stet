// The stages of a drawing, from batches of points to the bytes of the two files.
import ./camera { Camera }
import ./depth_buffer { Hit }
import ./disks
import ./image { Image }
import ./pinholes { Closed, Limits }
import ./png
import ./points { Points }
import ./sample { Sample }
import ./shading { Heights }

// With no `heights`, the color ramp spans those that are in view.
pub data Style { limits: Limits, heights: Heights?, shade: F64 }

// A batch of points, once it has been through the camera.
pub type Batch { hits: List<Hit>, point_count: Size }

// All that's kept while the scans stream past. Its size is set by the camera alone.
pub type Exposure { centers: List<Sample>, point_count: Int = 0, hit_count: Int = 0 }

pub data Rendered { picture: List<u8>, mask: List<u8>, summary: Text }

pub fn Batch.of(points: Points, camera: Camera) -> Batch {
  Batch { hits: camera.project(points), point_count: points.xs.size }
}

pub fn Exposure.new(camera: Camera) -> Exposure {
  Exposure {
    centers: List<Sample>.filled(camera.buffer_width() * camera.buffer_height(), sample.empty),
  }
}

pub fn Exposure.add(edit self, take batch: Batch) {
  depth_buffer.keep_nearest(edit @centers, batch.hits)
  @point_count += batch.point_count
  @hit_count += batch.hits.size
}

pub fn Exposure.develop(take self, camera: Camera, style: Style) -> Rendered {
  counts = "points {@point_count}\nin view {@hit_count}"
  closed = close_pinholes(stamp_disks(@centers, camera), style.limits)

  // If nothing is in view, then no pixel takes a color from the ramp.
  heights = style.heights
    else shading.visible_heights(closed.image)
    else Heights { low: 0.0, high: 0.0 }
  filled_count = closed.mask.count(is_filled => is_filled)
  Rendered {
    picture: png.encode(
      camera.frame,
      :rgb,
      shading.paint(closed.image, camera, heights, style.shade),
    ),
    mask: png.encode(camera.frame, :gray, closed.mask.map(is_filled => if is_filled {
      u8(255)
    } else {
      0
    })),
    summary: "{counts}\nfilled pixels {filled_count}",
  }
}

// These take their input so that it's freed as they return, and at most two images are ever alive.
fn stamp_disks(take centers: List<Sample>, camera: Camera) -> Image { disks.stamp(centers, camera) }

fn close_pinholes(take measured: Image, limits: Limits) -> Closed {
  pinholes.close(measured, limits)
}
