test verdict {
  0   => "A long drive to deliver a hut."
  1   => "The station will winter in the dark."
  100 => "The station will get by, in its coats."
  129 => "The station will get by, in its coats."
  130 => "The station will be warm until spring."
  169 => "The station will be warm until spring."
  170 => "Heat, light and hot showers. A fine traverse."
  199 => "Heat, light and hot showers. A fine traverse."
  200 => "They'll name a glacier after you."
}
