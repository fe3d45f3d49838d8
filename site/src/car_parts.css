/* A private car's plate is black on white, whatever the page's colors are. */
.plate {
  display: inline-block; flex: none; padding: .05rem .45rem;
  border: 1.5px solid #222; border-inline-start: .45rem solid #1f4fa3; border-radius: 4px;
  background: #fff; color: #111;
  font: 700 .8rem/1.5 ui-monospace, monospace; white-space: nowrap;
}

.car { display: block; width: 100% }
.body { stroke: #8888; stroke-width: 1.2 }
.trim { fill: #70757b }
.glass { fill: #23384a; stroke: #fff6; stroke-width: .8 }
.headlights, .taillights { fill: none; stroke-width: 3; stroke-linecap: round }
.headlights { stroke: #ffe9a3 }
.taillights { stroke: #a81f1f }

.neighbor { display: grid; grid-template-columns: 1fr 4.5rem; align-items: center; gap: .75rem; overflow-wrap: anywhere }
.neighbor p { font-size: .875rem }
