test verdict {
  0   => "A long drive to deliver a hut."
  1   => "The station will winter in the dark."
  100 => "The station will get by, in its coats."
  199 => "The station will be warm until spring."
  200 => "Heat, light and hot showers. A fine traverse."
  230 => "They'll name a glacier after you."
}
