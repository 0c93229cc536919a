main { position: relative; min-height: 100dvh }
