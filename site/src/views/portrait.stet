// The small pictures of a kernel and of a packet, for the tin and the stud book.
import browser
import ../paint/kernel as painting
import ../rules/ear { Kernel }
import ../rules/names { GivenName }
import ../rules/packets
import ../specimen

// A packet's plant is shown by its packet, and a kernel whose looks aren't recorded by a blank.
pub view Portrait(name: GivenName, kernel: Kernel?) {
  if kernel is some(sitter) {
    <canvas
      key={name}
      class="portrait"
      width="104"
      height="120"
      aria-hidden="true"
      on.mount={painting.paint_portrait(element, specimen.of(sitter))}
    ></canvas>
  } else if packets.of_plant(name) is some(packet) {
    <span class="portrait packet {packet.name}"></span>
  } else {
    <span class="portrait blank"></span>
  }
}
