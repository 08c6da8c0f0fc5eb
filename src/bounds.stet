// How long a run lets each vector's postings wait.
import json { Json }
import sql { Row }
import ./recording { Vector }
import ./replay { Span }

pub data VectorBound { vector: Vector, latency_bound_ns: Span }
pub VectorBound is Json { is_saved = true }

// `latency_bound_ns` is for each vector that isn't in `vector_bounds`.
pub data Bounds { latency_bound_ns: Span, vector_bounds: json.AsText<List<VectorBound>> }
pub Bounds is Row

pub fn Bounds.new(latency_bound_ns: Span, take listed: List<VectorBound> = []) -> Bounds {
  Bounds { latency_bound_ns, vector_bounds: json.AsText(listed) }
}

pub fn Bounds.on(self, vector: Vector) -> Span {
  claim if @vector_bounds.value.any(entry => entry.vector == vector) {
    @vector_bounds.value.has(VectorBound { vector, latency_bound_ns: result })
  } else {
    result == @latency_bound_ns
  }

  @vector_bounds.value.first_where(entry => entry.vector == vector)?.latency_bound_ns
    else @latency_bound_ns
}
