svg { display: block; width: 13rem; margin: 0 auto 0.75rem; }

path {
  fill: color-mix(in oklab, var(--heat-color) var(--heat, 0%), color-mix(in oklab, var(--foreground) 11%, var(--card)));
  transition: fill 0.2s;
}
