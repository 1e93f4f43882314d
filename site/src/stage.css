.stage {
  position: relative;
  overflow: hidden;
  border-radius: 14px;
  background: radial-gradient(circle, #1d3557 20%, #0e1a33);
}

canvas { display: block; width: 100%; height: auto; aspect-ratio: 3 / 2; object-fit: cover; }
