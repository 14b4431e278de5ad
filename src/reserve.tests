test level_to_keep {
  0, 65_536       => :empty
  1, 65_536       => :least
  65_535, 65_536  => :least
  65_536, 65_536  => :full
  0, 131_072      => :full
  65_536, 131_072 => :full
}
