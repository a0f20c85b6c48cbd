// The color of each occupation. style.css has the same ones, for the legend.
import shading { Rgb, srgb }
import ../rules/jobs { Job }

pub const idle: Rgb = srgb(0x8f8782)

const by_job: [Rgb; 4] = [srgb(0xff6b9d), srgb(0x45e8ae), srgb(0xffb52b), srgb(0x66a8ff)]

pub fn of(occupation: Job?) -> Rgb {
  job = occupation else return idle
  by_job[Int(job)]
}
