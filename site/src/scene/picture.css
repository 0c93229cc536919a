canvas { display: block; width: 100%; height: clamp(330px, 100dvh - 274px, 860px); touch-action: manipulation }
