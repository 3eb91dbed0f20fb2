// The templates for the open design, and how they're to be printed.
import browser
import ./finishes { Finish }
import ./gore { Gore }
import ./sheets { covering }
import ./studio
import ./svg_file
import ./templates { templates_for }

pub var finish = Finish.bright
pub var prints_all = true
var picked: Size = 0

pub live gore = Gore(studio.frame)
pub live cutting_line = @gore.cutting_line(studio.design.allowance)
pub live notches = @gore.notches(studio.design.allowance)
pub live sheets = covering(@cutting_line)
pub live templates = templates_for(studio.wedges, @gore)

// The wedge that's being looked at. The one that was picked may have gone with its rib.
pub live chosen: Size = if @picked < studio.frame.ribs { @picked } else { 0 }
pub live chosen_template = @templates.first_where(it => it.wedges.has(@chosen))

// Its template may be drawn from another wedge that's alike, whose pieces are of other tiles.
pub live chosen_pieces = @gore.lay_flat(studio.wedges[@chosen])

pub live to_print = @templates.filter(it => @prints_all or it.wedges.has(@chosen))

pub fn choose(wedge: Size) { @picked = wedge }
pub fn set_finish(finish: Finish) { @finish = finish }
pub fn set_prints_all(prints_all: Bool) { @prints_all = prints_all }

pub fn download() {
  text = svg_file.of(@to_print, @gore, studio.design.allowance, studio.palette, @finish)
  Files.download(File([text], "parasol-wedges.svg"))
}
