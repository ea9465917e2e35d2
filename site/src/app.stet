// The page: the canvas, with its words and controls laid over it.
import widgets/toasts
import ./stage { Stage }

view Page() {
  <main>
    <Stage/>
    if stage.has_gpu == false { <p role="alert">"This page needs a browser with WebGPU."</p> }
    <toasts.ToastList/>
  </main>
}
