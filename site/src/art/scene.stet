// What there is to see at one moment.
import ./camera { Camera }
import ./light { Light }
import ./penguin { Penguin }

// `penguins` are in order from north to south.
pub data Scene { camera: Camera, light: Light, penguins: List<Penguin> }
