// The color of each occupation. style.css has the same ones, for the legend.
import shading { Rgb, srgb }
import ../rules/jobs { Job }

pub const idle: Rgb = srgb(0xa39890)

const by_job: [Rgb; 4] = [srgb(0xff5c93), srgb(0x35dfa4), srgb(0xffb52b), srgb(0x5b9dff)]

pub fn of(occupation: Job?) -> Rgb {
  job = occupation else return idle
  by_job[Int(job)]
}
