canvas { display: block; width: 100%; height: clamp(330px, 100dvh - 290px, 860px); touch-action: manipulation }
