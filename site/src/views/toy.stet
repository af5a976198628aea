import ../picture/toys { Part }

pub view Toy(parts: [Part]) {
  <svg class="toy" viewBox="0 0 100 100" aria-hidden="true">
    for i, part in parts key i {
      match part {
        :felt(path, color) => <path d={path} fill={color}/>
        :cord(path, color, width) => <path
          d={path}
          fill="none"
          stroke={color}
          stroke-width={width}
        />
        :seam(path) => <path class="seam" d={path}/>
        :eye(x, y) => <circle cx={x} cy={y} r="3.6" fill="#2a1f1a"/>
      }
    }
  </svg>
}
