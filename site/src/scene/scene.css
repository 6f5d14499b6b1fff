.scene {
  display: block;
  width: 100%;
  height: 100%;
  background: linear-gradient(#0000 25%, #fdf0d8b0) var(--sky, #a9d0e6);
  transition: background-color 1.6s;
  user-select: none;
  pointer-events: none;
}

/* Night falls on a finished house. Its pencil marks go, and its lamps and its fire are lit. */
.finished { --night: 1; --sky: #252f5c; --glass: #ffd166; --pencil: transparent; --smoke: block }
