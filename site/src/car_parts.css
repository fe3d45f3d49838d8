/* A private car's plate is black on white, whatever the page's colors are. */
.plate {
  display: inline-block; flex: none; padding: .05rem .45rem;
  border: 1.5px solid #222; border-inline-start: .45rem solid #1f4fa3; border-radius: 4px;
  background: #fff; color: #111;
  font: 700 .8rem/1.5 ui-monospace, monospace; white-space: nowrap;
}
